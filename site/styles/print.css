/* On paper, the order and the evening's steps are plain sheets with no controls. */
@media print {
  html { background: none }
  .masthead [role=tablist], .masthead .actions, .toolbar, .controls, .summary .row, .mend, .caution button, .workspace .panel { display: none }
  .workspace { grid-template-columns: repeat(2, minmax(0, 1fr)) }
  .view, .sky { print-color-adjust: exact }
  .evening, .order { display: block }
  .theatre { position: static }
  .sky .scene { height: 8cm }
  .order .panel, .evening .panel { padding-inline: 0; border: none; break-inside: avoid }
  .roll svg { min-width: 0 !important }
}
