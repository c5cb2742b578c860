.total { font-weight: 700; }
.pans { white-space: pre; }

/* A row with three times marked "day before" is too wide for paper, so two marks go underneath. */
@media print {
  .stacked { display: inline-block; width: 4.25rem; white-space: normal; }
}
