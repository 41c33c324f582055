body { margin: 0; }

.page {
  display: grid;
  box-sizing: border-box;
  min-height: 100dvh;
}

.page-header { grid-area: header; }
.page-menu { grid-area: menu; }
.page-article { grid-area: article; }
.page-sidebar { grid-area: sidebar; }
.page-footer { grid-area: footer; }

/* Phone */
@media (width < 600px) {
  .page {
    grid-template-columns: minmax(0, 1fr) minmax(0, 1fr);
    grid-template-rows: 72px 1fr 64px 72px;
    grid-template-areas:
      "header  header"
      "article article"
      "menu    menu"
      "footer  footer";
    gap: 16px;
    padding: 16px;
  }
  .page-sidebar { display: none !important; }
}

/* Tablet */
@media (600px <= width < 1024px) {
  .page {
    grid-template-columns: minmax(0, 1fr) minmax(0, 1fr) minmax(0, 1fr);
    grid-template-rows: 88px 64px 1fr 80px;
    grid-template-areas:
      "header  header  header"
      "menu    menu    menu"
      "article article sidebar"
      "footer  footer  footer";
    gap: 16px;
    padding: 16px;
  }
}

/* Desktop */
@media (width >= 1024px) {
  .page {
    grid-template-columns: 220px minmax(0, 1fr) minmax(0, 1fr) 280px;
    grid-template-rows: 96px 1fr 1fr 88px;
    grid-template-areas:
      "header header  header  header"
      "menu   article article sidebar"
      "menu   article article sidebar"
      "menu   footer  footer  footer";
    gap: 24px;
    padding: 24px;
  }
}
