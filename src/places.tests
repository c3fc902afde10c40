test "a drawing's name drops one .ink, unless that's the page's whole name" {
  (name, drawn) = each(
    ("4b/p1.ink", "4b/p1.svg"),
    ("4b/P2.INK", "4b/P2.svg"),
    ("4b/week.2.ink", "4b/week.2.svg"),
    ("4b/p3.ink.bak", "4b/p3.ink.bak.svg"),
    ("4b/.ink", "4b/.ink.svg"),
    ("term.ink/sums.ink", "term.ink/sums.svg"),
    ("term.ink/sums", "term.ink/sums.svg"),
    (".iNk", ".iNk.svg"),
    (".ink.ink", ".ink.svg"),
    ("..ink", "..svg"),
    ("a.ink.Ink", "a.ink.svg"),
    ("a.svg", "a.svg.svg"),
    ("think", "think.svg"),
    ("Zoë.inK", "Zoë.svg"),
    ("日本", "日本.svg"),
  )

  expect drawing(name) == "drawings/{drawn}"
  expect pages_drawn_at("drawings/{drawn}").has(name)
}

expect pages_drawn_at("clean/a.svg") == []
