p {
  margin: 0;
  padding: 0.4rem 1rem;
  border-radius: 1.1rem;
  background: var(--cream);
  box-shadow: 0 2px 8px rgb(59 36 23 / 0.2);
  font-weight: 600;
  line-height: 1.25;
  text-align: center;
  text-wrap: balance;
}

.stuck { color: #fff; background: #9c1f12 }
