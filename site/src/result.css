.result { width: 27rem; text-align: center }
.crowd, .row { display: flex; justify-content: center }
#praise { font-size: 1.9rem }
p { text-wrap: balance }

.face {
  width: 5rem;
  min-width: 0;
  margin-inline: -0.3rem;
  border: 3px solid var(--cream);
  border-radius: 50%;
  background: #b5d6cf;
  animation: cheer 700ms 3;
}

.stars {
  font-size: 3.2rem;
  line-height: 1;
  animation: pop 500ms 150ms cubic-bezier(0.3, 1.7, 0.5, 1) backwards;
}

/* A line is kept free, so that the buttons stay still while a flip is checked. */
.progress { min-height: 1lh; margin-block: 0.5rem -0.75rem; font-size: 0.9rem }
.progress p { margin: 0 }
.progress button { min-height: 0 }

/* At the height of the Short layout in layouts.css, the cheering makes room for the buttons. */
@media (orientation: landscape) and (height < 32rem) {
  .result { width: 35rem; max-height: calc(100dvh - 0.75rem); padding: 0.75rem 1rem 1.25rem }
  .result > :not(.progress) { margin-block: 0.35rem 0 }
  .face { width: 2.75rem; margin-inline: -0.15rem }
  #praise { font-size: 1.4rem }
  .stars { font-size: 1.8rem }
}

@keyframes cheer { 40% { translate: 0 -9px } }
@keyframes pop { from { scale: 0 } }
