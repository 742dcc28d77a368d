import ./helpers { base_job }

test milliseconds {
  0                              => "0.000 ms"
  7                              => "0.007 ms"
  999_999                        => "999.999 ms"
  1_000_000                      => "1,000.000 ms"
  12_345_678_901_234_567_890_123 => "12,345,678,901,234,567,890.123 ms"
}

test "a rate is shown to the nearest page" {
  job = Migration { ..base_job, page_bytes: 3 }
  expect [0, 11, 12, 35, 36].map(bits => pages_per_second(job, bits)) == [0, 0, 1, 1, 2]
  expect pages_per_second(job, Int.max_value()) == 384_307_168_202_282_325
}
