// Helps to prove the router's events.
part of holdrouter

// A queue that an event leaves alone has passed nobody over.
proof fn idle_queues_count_passes(router: Router) {
  claim every title: Title { passes_are_counted(router.holds(title), router.holds(title)) }
}
