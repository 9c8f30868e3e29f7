.copy { min-height: 38px; margin-left: auto; background: #eddfb9; color: var(--ink); }
.copy:hover { background: #e4d09a; }

.report {
  padding: 12px;
  border-radius: 8px;
  background: #fffaf0;
  font: inherit;
  white-space: pre-wrap;
  overflow-wrap: anywhere;
  user-select: all;
  -webkit-user-select: all;
}
