import ./helpers { TickingClock }

with Clock = TickingClock { tick: 1ms }

type Few = Int where 0 <= it < 20

test "each turn serves as many as it has time for, and no job is passed over" (
  job_count: Few,
  time_ms: Few,
) {
  var rota = Rota.new(Duration.from_ms(time_ms))
  jobs = List.filled_by(job_count, index => index)
  for _ in 0..3 {
    for expected in jobs.chunks(time_ms + 1) {
      expect jobs.filter(index => not rota.puts_off(index)) == expected
      rota.end_turn()
    }
  }
}
