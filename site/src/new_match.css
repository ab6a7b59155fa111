/* Where the dialog doesn't fit, its choices scroll and its buttons stay in view. */
.setup, form { display: flex; flex-direction: column }
.setup { max-height: calc(100dvh - 1rem); padding: 1rem 1.2rem }
form { gap: 0.6rem; min-height: 13rem }

/* The padding leaves room for a focus ring. */
.choices {
  display: grid;
  gap: 0.7rem;
  overflow-y: auto;
  margin-inline: -0.3rem;
  padding-inline: 0.3rem;
  scroll-padding: 0.3rem;
}

fieldset { gap: 0.35rem }
legend { padding-bottom: 0.25rem }
form, h2, footer { margin: 0 }
footer { padding-top: 0.7rem }

.previous {
  display: flex;
  flex-wrap: wrap;
  align-items: center;
  gap: 0.4rem 0.8rem;
  margin-top: 0.7rem;
  padding-top: 0.7rem;
  border-top: 1px solid var(--panel-edge);
}
