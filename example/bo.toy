# Adds up the even numbers.
fn evens(xs) {
  let acc = 0;
  for x in xs {
    if x % 2 == 0 { acc += x; }
  }
  return acc;
}
