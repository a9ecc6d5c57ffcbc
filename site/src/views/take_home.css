.letterhead { display: none; }
p { margin: 0.1rem 0; }
.warning { font-weight: 600; }

@media print {
  .letterhead { display: block; margin-bottom: 1rem; }
}
