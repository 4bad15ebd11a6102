import quadrature { Ends, Options, from_density, from_sample }

test "an uncut rule has one band" {
  options = Options { ends: each(Ends.all) }
  rules = [
    from_sample([1.0, 2.0, 4.0], 3, options),
    from_sample([1.0, 2.0, 4.0, 8.0], 3, options),
    from_density(x => x, 1.0, 2.0, 3, options),
  ]

  for rule in rules {
    [band] = rule.bands else panic("not one band")
    expect (band.low, band.high, band.share) == (rule.low, rule.high, 1.0)
    expect (band.count, band.degree, band.outcome) == (3, rule.degree, rule.outcome)
  }
}
