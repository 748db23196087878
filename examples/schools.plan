table children
  where age: 0-15
  by area
  by sex
