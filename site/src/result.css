.result { width: 27rem; text-align: center }
.crowd, .row { display: flex; justify-content: center }
#praise { font-size: 1.9rem }
p { text-wrap: balance }

.face {
  width: 5rem;
  min-width: 0;
  margin-inline: -0.3rem;
  border: 3px solid var(--cream);
  border-radius: 50%;
  background: #b5d6cf;
  animation: cheer 700ms 3;
}

.stars {
  font-size: 3.2rem;
  line-height: 1;
  animation: pop 500ms 150ms cubic-bezier(0.3, 1.7, 0.5, 1) backwards;
}

@keyframes cheer { 40% { translate: 0 -9px } }
@keyframes pop { from { scale: 0 } }
