/* Each is drawn as a wall switch, which is up when it's on. */
.switch-plate { --size: 2rem; display: flex; gap: calc(var(--size) * 0.3) }
.switch-plate.large { --size: 3.4rem }

label { display: flex; flex-direction: column; align-items: center; gap: 0.3rem; font-size: 0.85rem; font-weight: 650; cursor: pointer }
label:has(:checked) { color: var(--primary-text) }

input {
  appearance: none;
  position: relative;
  width: var(--size);
  height: calc(var(--size) * 1.55);
  margin: 0;
  border: 1px solid #5c6788;
  border-radius: calc(var(--size) * 0.2);
  background: #0a0f22;
  cursor: pointer;
}

label:has(:disabled), input:disabled { cursor: not-allowed }
input:disabled { border-style: dashed; opacity: 0.6 }
.badge { align-self: center }

input::before { content: none }

input::after {
  content: "";
  position: absolute;
  inset: 52% 12% 8%;
  width: auto;
  height: auto;
  border-radius: calc(var(--size) * 0.12);
  background: linear-gradient(#7480a6, #505b80);
  translate: none;
  transition: inset 0.12s;
}

input:checked { border-color: var(--primary) }

input:checked::after {
  inset: 8% 12% 52%;
  background: linear-gradient(#ffe6a8, #f5b942);
  box-shadow: 0 0 calc(var(--size) * 0.4) #f5b94299;
}

/* Forced colors would remove the lever's gradient. It's hollow when it's off, and solid when on. */
@media (forced-colors: active) {
  input:disabled { opacity: 1 }
  input::after { forced-color-adjust: none; border: 1px solid CanvasText; background: Canvas }
  input:checked::after { background: CanvasText; box-shadow: none }
}
