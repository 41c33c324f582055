import ./examples { Example }

fn summary(design: Design, index: Size) -> List<Text> {
  findings_in(design, index).map(finding => match finding {
    :misshapen(region) => "{region.name} misshapen"
    :overflow(screens) => "overflow at {screens.label()}"
    :narrow(it) => "{it.region.name} is {it.smallest} at {it.screens.label()}"
    :jump(jump) => "{jump.from.name} to {jump.to.name}"
    :hidden(region) => "{region.name} hidden"
  })
}

test "the magazine has one finding of each gentle kind" {
  design = Example.magazine.design()
  expect summary(design, 0) == ["menu to article", "sidebar hidden"]

  // The sidebar has a third of what 64 pixels of spacing leave, and wants 220.
  expect summary(design, 1) == ["sidebar is 178 at 600–723 px"]
  expect summary(design, 2).is_empty()
}

test "errors come before warnings" {
  expect summary(Example.tangle.design(), 1) == [
    "footer misshapen",
    "menu is 134 at 600–703 px",
    "article is 268 at 600–623 px",
    "sidebar is 134 at 600–943 px",
  ]
}

test "widths are checked from the narrowest screen up" {
  tangle = Example.tangle.design()
  expect summary(tangle, 0)[0] == "overflow at 320–407 px"
  expect summary(Design { ..tangle, narrowest: 400 }, 0)[0] == "overflow at 400–407 px"
  expect summary(Design { ..tangle, narrowest: 600 }, 0) == ["article to sidebar", "footer hidden"]
}

test "each kind of finding has its severity, and those about width have their screens" {
  tangle = Example.tangle.design()
  (phone, tablet) = (findings_in(tangle, 0), findings_in(tangle, 1))
  described =
    (phone + [tablet[0]]).map(it => "{it.severity().name} {it.screens()?.label() else "-"}")
  expect summary(tangle, 0) == [
    "overflow at 320–407 px",
    "header is 180 at 320–599 px",
    "article to sidebar",
    "footer hidden",
  ]
  expect described == ["warning 320–407 px", "warning 320–599 px", "warning -", "note -", "error -"]
}
