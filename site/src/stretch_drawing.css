.drawing { padding: 1.75rem 0.5rem 0; print-color-adjust: exact }
.arches { position: relative; height: 4.5rem }

.arch {
  --tone: var(--flowing);
  position: absolute; bottom: 0; border: 1.5px solid var(--tone); border-bottom: 0;
  border-radius: 50% 50% 0 0 / 100% 100% 0 0;
  background: linear-gradient(color-mix(in srgb, var(--tone) 14%, transparent), transparent);
}
.arch.driest { --tone: var(--dry); border-style: dashed; border-width: 2px 2px 0 }
.arch span { position: absolute; bottom: 100%; left: 50%; translate: -50%; color: var(--tone); font-size: 0.85em; font-weight: 600 }

.ground { position: relative; height: 3px; border-radius: 2px; background: color-mix(in srgb, var(--unsure) 55%, transparent) }
.pin { position: absolute; top: 50%; display: flex; padding: 0.25rem; translate: -50% -50% }
.pin:has(:global(.is-flowing)) { z-index: 1 }
.ends { display: flex; justify-content: space-between; margin: 0.75rem -0.5rem 0; color: var(--muted-foreground); font-size: 0.85em }

/* On a long stretch the dots would hide each other. */
.ground:has(.pin:nth-child(40)) .pin { scale: 0.5 }
