# The definitions that every analyst shares.
areas Mill, Quay, Heath, Moor
define area Town = Mill or Quay
define area Country = Heath or Moor
category sex: female, male
category tenure: owned, council, private

protect teenage_girls
  where area: Moor
  where age: 16-17
  where sex: female

protect council_pensioners
  where area: Quay
  where age: 65+
  where tenure: council
