.report { overflow-y: auto; padding: 12px 16px; line-height: 1.4 }

.report h2 { font-size: 1.15rem }
p, ul { margin: 8px 0 0 }
ul { padding-left: 18px }
li + li { margin-top: 4px }
li.danger { font-weight: 600 }

/* The briefing's title has to stay on one line here, even beside the page's scrollbar. */
@media (1120px < width <= 1200px) {
  .report h2 { font-size: 1.05rem }
}
