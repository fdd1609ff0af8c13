.welcome { display: grid; grid-template-columns: 1fr 1fr; min-height: 100dvh }
.bolt { contain: size }
.door { --gap: 1.5rem; align-self: center; width: 100%; max-width: 26rem; margin-inline: auto; padding: 2rem 1rem }
h1 { font-size: 2.5rem }

@media (max-width: 48rem) {
  .welcome { grid-template: 9rem 1fr / 1fr }
  .door { align-self: start }
  h1 { font-size: 2rem }
}
