.frame { container-type: inline-size; overflow-x: auto; padding: 2px }
.content { width: max-content; margin-inline: auto }

/* A cue has no size unless the content (100%) is wider than the frame (100cqw). Its height is
   padding, since a percentage there is of the content's width too. */
.cue { --excess: calc((100% - 100cqw) * 999); position: sticky; left: 0; contain: inline-size; width: clamp(0px, var(--excess), 100cqw); padding-top: clamp(0px, var(--excess), 2rem); overflow: hidden }
.cue > span { position: absolute; inset: 0; display: flex; align-items: center; justify-content: end; gap: .375rem; color: var(--primary); font-weight: 600 }
