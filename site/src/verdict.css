.verdict { gap: 0.4rem; border-color: light-dark(#f0d49a, #5a451c); background: light-dark(#fff7e3, #211b12); }
.verdict > header { align-items: center; }
h2 { margin: 0.15rem 0 0; font-size: 1.5rem; white-space: pre-wrap; }
.standing { color: light-dark(#835200, var(--sound)); font-size: 0.8rem; font-weight: 650; }

.dial {
  flex: none;
  display: grid;
  place-content: center;
  width: 4.5rem;
  height: 4.5rem;
  border: 6px solid transparent;
  border-radius: 50%;
  background:
    linear-gradient(var(--background) 0 0) padding-box,
    conic-gradient(#e89a0c var(--fit), #8884 0) border-box;
  font-size: 0.7rem;
  line-height: 1.1;
  text-align: center;
}

.dial strong { font-size: 1.15rem; }
.fitted { margin: 0; font-size: 0.85rem; white-space: pre-wrap; overflow-wrap: anywhere; }
.doubt { padding-top: 0.5rem; border-top: 1px solid #8884; font-size: 0.85rem; }
