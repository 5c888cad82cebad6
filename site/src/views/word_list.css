/* The list stays in sight beside the convention, so that people see it sorted again. */
@media screen and (min-width: 64rem) {
  section { grid-area: 1 / 2 / span 3; position: sticky; top: 0.9rem; height: calc(100dvh - 1.8rem); overflow-y: auto }
}
