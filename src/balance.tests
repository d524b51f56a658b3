import ./fixtures { population_of }
import /tests/support/rows { row }

test "chosen records are weighted by inverse probability" {
  population = population_of([row(0.5, [3.0, 1.0]), row(0.25, [5.0, -1.0]), row(0.5, [7.0, 4.0])])
  expect measure(population, [0, 1]) == [
    Balance { total: 15.0, estimate: 26.0, imbalance: 11.0 },
    Balance { total: 4.0, estimate: -2.0, imbalance: -6.0 },
  ]
}

test "an empty sample misses the whole total" {
  population = population_of([row(0.5, [3.0])])
  expect measure(population, []) == [Balance { total: 3.0, estimate: 0.0, imbalance: -3.0 }]
}

test "a small imbalance isn't lost beside a large total" {
  population = population_of([row(1.0, [1e30]), row(0.5, [3.0])])
  expect measure(population, [0, 1]) == [Balance { total: 1e30, estimate: 1e30, imbalance: 3.0 }]
}
