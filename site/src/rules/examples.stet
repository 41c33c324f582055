// Designs to start from. Their grids are written much as CSS writes its template areas.
import ./design { Design }
import ./grid { Grid }
import ./layouts { Layout, Layouts, Spacing }
import ./names { Name }
import ./regions { MinWidth, Regions, Tag }
import ./track { Track }

pub table Example | title: Str {
  magazine        | "Magazine article"
  dashboard       | "Dashboard"
  tangle          | "A tangle to mend"
  blank           | "Blank grids"
}

pub fn Example.design(self) -> Design {
  match self {
    :magazine => magazine()
    :dashboard => dashboard()
    :tangle => tangle()
    :blank => blank()
  }
}

data Sketch { columns: List<Track>, rows: List<(Track, Text)>, spacing: Spacing = 16 }

const article_regions: List<(Name, Tag, MinWidth)> = [
  ("header", :header, 240),
  ("menu", :nav, 160),
  ("article", :main, 280),
  ("sidebar", :aside, 220),
  ("footer", :footer, 240),
]

fn magazine() -> Design {
  phone = Sketch {
    columns: [:share(1), :share(1)],
    rows: [
      (:fit(72), "header  header"),
      (:share(1), "article article"),
      (:fit(64), "menu    menu"),
      (:fit(72), "footer  footer"),
    ],
  }

  tablet = Sketch {
    columns: [:share(1), :share(1), :share(1)],
    rows: [
      (:fit(88), "header  header  header"),
      (:fit(64), "menu    menu    menu"),
      (:share(1), "article article sidebar"),
      (:fit(80), "footer  footer  footer"),
    ],
  }

  desktop = Sketch {
    columns: [:fixed(220), :share(1), :share(1), :fixed(280)],
    rows: [
      (:fit(96), "header header  header  header"),
      (:share(1), "menu   article article sidebar"),
      (:share(1), "menu   article article sidebar"),
      (:fit(88), "menu   footer  footer  footer"),
    ],
    spacing: 24,
  }

  assemble(article_regions, phone, tablet, desktop)
}

fn dashboard() -> Design {
  parts: List<(Name, Tag, MinWidth)> = [
    ("menu", :nav, 160),
    ("toolbar", :header, 280),
    ("totals", :section, 280),
    ("chart", :figure, 280),
    ("activity", :aside, 220),
    ("orders", :main, 280),
  ]
  phone = Sketch {
    columns: [:share(1)],
    rows: [
      (:fixed(56), "menu"),
      (:fixed(56), "toolbar"),
      (:fixed(120), "totals"),
      (:share(1), "chart"),
      (:share(1), "orders"),
    ],
    spacing: 12,
  }

  tablet = Sketch {
    columns: [:share(1), :fixed(220)],
    rows: [
      (:fixed(56), "menu    menu"),
      (:fixed(64), "toolbar toolbar"),
      (:fixed(140), "totals  totals"),
      (:share(1), "chart   activity"),
      (:share(1), "orders  activity"),
    ],
  }

  desktop = Sketch {
    columns: [:fixed(200), :share(1), :share(1), :share(1)],
    rows: [
      (:fixed(72), "menu toolbar toolbar toolbar"),
      (:fixed(140), "menu totals  totals  totals"),
      (:share(3), "menu chart   chart   activity"),
      (:share(2), "menu orders  orders  activity"),
    ],
  }

  assemble(parts, phone, tablet, desktop)
}

fn tangle() -> Design {
  phone = Sketch {
    columns: [:fixed(180), :fixed(180)],
    rows: [
      (:fixed(72), "header  menu"),
      (:share(1), "sidebar sidebar"),
      (:share(2), "article article"),
    ],
  }

  tablet = Sketch {
    columns: [:share(1), :share(2), :share(1)],
    rows: [
      (:fixed(88), "header header  header"),
      (:share(1), "menu   article sidebar"),
      (:fixed(80), "footer .       footer"),
    ],
  }

  desktop = Sketch {
    columns: [:fixed(200), :share(1), :share(1), :share(1), :fixed(240)],
    rows: [
      (:fixed(96), "header header  header  header  header"),
      (:share(1), "menu   article article article sidebar"),
      (:share(1), "menu   article .       article sidebar"),
      (:share(1), "menu   article article article ."),
      (:fixed(88), "footer footer  footer  footer  menu"),
    ],
  }

  assemble(article_regions, phone, tablet, desktop)
}

fn blank() -> Design {
  assemble(article_regions, unpainted(2), unpainted(4), unpainted(6))
}

fn unpainted(columns: Size) -> Sketch {
  even = Track.share(1)
  Sketch { columns: List.filled(columns, even), rows: List.filled(5, (even, ". ".repeat(columns))) }
}

fn assemble(
  parts: [(Name, Tag, MinWidth)],
  phone: Sketch,
  tablet: Sketch,
  desktop: Sketch,
) -> Design {
  var regions = Regions()
  for (name, tag, min_width) in parts {
    id = regions.add(name) catch _ { panic("an example's names all differ") }
    regions.set_tag(id, tag)
    regions.set_min_width(id, min_width)
  }

  var layouts = Layouts(phone.layout("Phone", regions))
  layouts.split(600, "Tablet")
  layouts.set(1, tablet.layout("Tablet", regions))

  // allow(slow-guard): There are only two breakpoints to look through.
  layouts.split(1024, "Desktop")
  layouts.set(2, desktop.layout("Desktop", regions))
  Design { regions, layouts }
}

fn Sketch.layout(self, name: Str, regions: Regions) -> Layout {
  grid = Grid(@columns, @rows.map(row => row.0)).repainted(cell => {
    word = @rows[cell.row].1.words().list()[cell.column]
    regions.all.first_where(region => region.name == word)?.id
  })

  Layout { name, grid, gap: @spacing, margin: @spacing }
}
