<svg xmlns="http://www.w3.org/2000/svg" viewBox="-52 -56 104 104"><ellipse rx="50" ry="46" fill="#e23a28"/><path d="M0-54 7-42 30-42 14-32 20-16 0-28-20-16-14-32-30-42-7-42Z" fill="#2f7a35"/></svg>
