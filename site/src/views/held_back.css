.empty { flex: 1; grid-template-columns: minmax(0, 1fr); min-width: 0; }
p { max-width: 100%; overflow: hidden; text-overflow: ellipsis; white-space: nowrap; }
