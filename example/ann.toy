# Adds up the even numbers.
fn sum_even(numbers) {
  let total = 0;
  for n in numbers {
    if n % 2 == 0 { total += n; }
  }
  return total;
}
