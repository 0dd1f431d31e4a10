.hinted {
  box-shadow: 0 0 0 3px #fff, 0 0 0 7px #1f78d1, 0 0 22px 8px #7cc0ff;
  animation: beckon 600ms ease-in-out infinite alternate;
}

@keyframes beckon { to { opacity: 0.55 } }
