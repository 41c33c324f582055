.mock { position: relative; overflow: hidden; border-radius: 12px; background: var(--wash); }

/* This holds a sharing row open, as real content would, when the fixed rows leave it nothing. */
.mock::before { content: ""; display: block; height: 48px; }

/* The caption and the warning undo the frame's zoom, so that they can always be read. */
.caption {
  position: absolute;
  right: 0;
  bottom: 0;
  padding: 0.1em 0.45em;
  border-top-left-radius: 0.5em;
  background: var(--strong);
  color: var(--card);
  font-size: calc(10px / var(--zoom));
  line-height: 1.25;
  text-align: end;
}
.caption span { white-space: nowrap; }
.too-narrow { outline: calc(2.5px / var(--zoom)) dashed var(--warning-mark); }
.too-narrow .caption { background: var(--warning); }
.too-narrow .caption::after { content: "too narrow"; display: block; }

.filler { position: absolute; inset: 0; display: flex; align-items: center; gap: 16px; padding: 18px; }
i { flex: none; height: 14px; border-radius: 7px; background: var(--fill); }

.like-header i { width: 150px; height: 20px; }
.like-header i:first-child { width: 36px; height: 36px; border-radius: 50%; background: var(--strong); }
.like-header i:last-child, .like-footer i { width: 60px; }

.like-nav { flex-wrap: wrap; align-content: start; gap: 28px 18px; padding-top: 24px; container-type: inline-size; }
.like-nav i { flex: 0 1 13%; }
@container (width < 240px) {
  .like-nav i { flex-basis: 85%; }
  .like-nav i:nth-child(even) { flex-basis: 60%; }
}

.like-main, .like-article { flex-direction: column; align-items: stretch; }
:is(.like-main, .like-article) i:nth-child(1) { width: 70%; height: 30px; background: var(--strong); }
:is(.like-main, .like-article) i:nth-child(2) {
  height: 190px;
  background:
    radial-gradient(circle at 78% 30%, var(--wash) 22px, transparent 23px),
    conic-gradient(from 125deg at 35% 40%, var(--strong) 110deg, transparent 0),
    var(--fill);
  opacity: 0.75;
}
:is(.like-main, .like-article) i:nth-child(5n + 6) { width: 55%; margin-bottom: 14px; }

.like-aside { flex-direction: column; align-items: stretch; }
.like-aside i { height: 96px; }

.like-section i { flex: 1; height: 100%; }

.like-figure { align-items: end; }
.like-figure i { flex: 1; height: 45%; }
.like-figure i:nth-child(2n) { height: 70%; }
.like-figure i:nth-child(3n) { height: 95%; }
