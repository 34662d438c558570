.stage { position: relative; user-select: none }
svg { display: block; width: 100% }

.scene-gate { --zenith: #9ccfd8; --horizon: #fdeec8; --hill: #86ab72 }
