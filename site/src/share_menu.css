/* It floats, so that it moves nothing and shows wherever the page is scrolled to. */
.recording {
  position: fixed;
  inset: auto auto 16px 16px;
  z-index: 1;
  width: 12rem;
  padding: 10px 14px;
  background: var(--popover);
  border: 1px solid #34415c;
  border-radius: 12px;
  font-variant-numeric: tabular-nums;
  pointer-events: none;
}
