.prompter { position: relative; min-height: 3.5rem; text-align: center }
p { margin: 0 }
.headline { font: italic 1.35rem/1.4 var(--font-heading); color: var(--gold) }
.detail { color: #d9c7d2 }

@media (max-width: 62rem) {
  .prompter { min-height: 5rem }
}
