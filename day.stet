// What a new day does to one title.
part of stock

// Gives this day to each job that has none.
pub fn Stock.begin_day(edit self, today: Day) {
  for _, edit errand in @errands {
    if errand.day == 0 { errand.day = today }
  }

  for at in 0..@queue.holds.size {
    hold = @queue.holds[at]
    if hold.stage is :committed(_) and hold.day == 0 { @queue.set_stage(at, hold.stage, today) }
  }
}
