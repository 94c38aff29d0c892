import ../variants
import ./board { Square }
import ./helpers { set_up }
import ./runs { no_runs }
import ./setup { narrowed }
import ./variant { code_of }

test "a count is the same however its work is divided" {
  code = code_of(variants.russian())
  tuning = Tuning {
    group_size: each(1, 20),
    chunk_size: each(3, 1024),
    level_size: each(0, 300, 100_000),
  }

  expect count_positions(code, narrowed<1>(code.start), :white, no_runs, 7, tuning) == 190_146
}

test "a count in parts stops as soon as it's too large" {
  code = code_of(variants.russian())
  (setup, _, _) = set_up(code, "W:WKc1:BKf8", Square { file: 2, rank: 0 })
  expect count_positions(code, setup, :white, no_runs, 100, Tuning { level_size: 5000 }) fails _
}
