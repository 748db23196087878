table voting_age
  by area: each, total
  by age: 0-17, 18+, total
  by sex
