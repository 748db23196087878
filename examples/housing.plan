table pensioners
  where age: 65+
  by area: each, Town, Country
  by tenure

withhold pensioners[Quay, council]
