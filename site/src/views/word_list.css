/* The list stays in sight beside the convention, so that people see it sorted again. */
@media screen and (min-width: 64rem) {
  section { position: sticky; top: 0.9rem; height: calc(100dvh - 1.8rem); overflow-y: auto }
}
