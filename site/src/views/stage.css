.stage { position: relative; user-select: none }
.stage svg { display: block; width: 100% }
.close-up { border-radius: 10px; background: linear-gradient(var(--zenith), var(--horizon)) }

@media (prefers-reduced-motion: no-preference) {
  .jammed #sweethearts { animation: shudder 0.08s 6 }
}

@keyframes shudder {
  25% { translate: 2px -1px }
  75% { translate: -2px 0 }
}

.scene-gate { --zenith: #9ccfd8; --horizon: #fdeec8; --hill: #86ab72 }
.scene-sunday { --zenith: #86b9e8; --horizon: #eaf4f0; --hill: #74ad85 }
.scene-flowers { --zenith: #d9a9c9; --horizon: #ffe6c7; --hill: #9aa66b }
.scene-moonlight { --zenith: #252c5c; --horizon: #7f86b8; --hill: #4a6580; --starlight: 1 }
.scene-golden { --zenith: #8a5a8c; --horizon: #ffc46e; --hill: #a5713f; --starlight: 0.5; --aged-hair: #dedad6 }
