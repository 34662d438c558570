.stage { position: relative; user-select: none }
svg { display: block; width: 100% }

.scene-gate { --zenith: #9ccfd8; --horizon: #fdeec8; --hill: #86ab72 }
.scene-sunday { --zenith: #86b9e8; --horizon: #eaf4f0; --hill: #74ad85 }
.scene-flowers { --zenith: #d9a9c9; --horizon: #ffe6c7; --hill: #9aa66b }
.scene-moonlight { --zenith: #252c5c; --horizon: #7f86b8; --hill: #4a6580; --starlight: 1 }
.scene-golden { --zenith: #8a5a8c; --horizon: #ffc46e; --hill: #a5713f; --starlight: 0.5; --aged-hair: #dedad6 }
