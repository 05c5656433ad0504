// Gives the router and the model the same events, and expects the same answers.
import random
import ../holdrouter { Refusal, Router }
import ../ids { Book, Branch, Request, Title }
import ../orders { Order }
import ./model { Event, Model }

const van: List<Branch> = [2, 0, 3, 1]

type Outcome = orders(List<Order>) | refused(Refusal)

fn report(edit router: Router, event: Event) -> List<Order> fails Refusal {
  match event {
    :request(request, title, pickup) => router.request(request, title, pickup)
    :scan(book, title, branch, home) => router.scan(book, title, branch, home)
    :suspend(request) => router.suspend(request)
    :resume(request) => router.resume(request)
    :cancel(request) => router.cancel(request)
    :fill(request, book) => router.fill(request, book)
    :remove_book(book) => router.remove_book(book)
  }
}

// Numbers are few, so that events keep meeting. Most are for one title, so that its queue is long.
fn draw_event(edit rng: random.Rng, requests: Int, books: Int) -> Event {
  request = Request(rng.below(requests))
  book = Book(rng.below(books))
  title = Title(if rng.below(8) == 0 { 1 } else { 0 })
  branch = draw_branch(edit rng)
  match rng.below(16) {
    0..=3 => :request(request, title, branch)
    4..=7 => :scan(book, title, branch, none)
    8..=9 => :scan(book, title, branch, draw_branch(edit rng))
    10 => :suspend(request)
    11..=12 => :resume(request)
    13 => :cancel(request)
    14 => :fill(request, book)
    else => :remove_book(book)
  }
}

// Branch 4 isn't on the route.
fn draw_branch(edit rng: random.Rng) -> Branch {
  Branch(if rng.below(30) == 0 { 4 } else { rng.below(4) })
}

type Few = Int where 1 <= it <= 12
type Passes = Int where 0 <= it <= 3

test "the router agrees with a plain model" (
  seed: u64,
  max_passes: Passes,
  requests: Few,
  books: Few,
) {
  var rng = random.new(seed)
  var router = Router.new(van, max_passes)
  var model = Model.new(van, max_passes)
  for _ in 0..200 {
    // A restart mustn't change any answer.
    if rng.below(20) == 0 { router = Router.load(router.save()) }

    event = draw_event(edit rng, requests, books)
    actual = Outcome.orders(report(edit router, event)) catch refusal { :refused(refusal) }
    expected = Outcome.orders(model.report(event)) catch refusal { :refused(refusal) }
    expect actual == expected
    expect router.holds(0) == model.holds(0) and router.holds(1) == model.holds(1)
  }
}
