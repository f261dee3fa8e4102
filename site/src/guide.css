.coach { display: grid; justify-items: start; gap: 10px; padding: 14px 16px; background: #1b2538 }
.coach p { margin: 0; color: #c3cce0 }
.coach strong { display: block; margin-bottom: 2px; color: white; font-size: 1.05rem }

/* Where there's room, the card floats on the harbor and covers no street. */
@container (min-width: 610px) {
  .coach {
    position: absolute;
    right: 14px;
    bottom: 14px;
    width: min(35%, 270px);
    border: 1px solid #34415c;
    border-radius: 12px;
    box-shadow: 0 8px 28px rgb(0 0 0 / 0.45);
  }
}

@container (610px <= width < 700px) {
  .coach { right: 8px; bottom: 8px; gap: 6px; padding: 8px 10px; font-size: 0.78rem; line-height: 1.3 }
  .coach strong { font-size: 0.9rem }
}

.help { width: min(40rem, 100vw - 2rem); max-width: none }
.help :global(.shortcuts) { display: block; columns: 14rem 2; column-gap: 2rem }
header { display: flex; align-items: center; justify-content: space-between }
h2 { margin: 0 }
