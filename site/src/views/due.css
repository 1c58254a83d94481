.due { --tone: var(--good); padding: 0.55rem 0.8rem; border-left: 3px solid var(--tone); border-radius: 0 var(--radius) var(--radius) 0; background: var(--paper) }
.late { --tone: var(--slow); background: var(--slow-soft) }
b { display: block; color: var(--tone) }
