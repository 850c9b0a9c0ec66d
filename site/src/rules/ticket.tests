import random
import ./garment { Garment }
import ./samples { doubtful_interview, made_with, random_rulings, ruled, satin, ticket_for }

// Makes a ticket's answers just `rulings`, taking its zones in a random order.
fn answer_all(edit ticket: Ticket, rulings: [Ruling], edit rng: random.Rng) {
  var zones = ticket.job.garment.zones().filter(zone => ticket.referral(zone) is not none)
  rng.shuffle(edit zones)
  for zone in zones {
    expect ticket.set_ruling(zone, rulings.first_where(it => it.zone() == zone))
  }
}

test "the same answers give the same ticket by any road, and the clerk's give the clerk's" (
  garment: Garment,
  seed: u32,
) {
  var rng = random.new(seed)
  job = doubtful_interview(garment, seed)
  (standing, wanted) = (random_rulings(job, edit rng), random_rulings(job, edit rng))
  written = ticket_for(job, rulings: standing)

  var direct = copy written, roundabout = copy written
  answer_all(edit direct, wanted, edit rng)
  answer_all(edit roundabout, random_rulings(job, edit rng), edit rng)
  answer_all(edit roundabout, wanted, edit rng)
  expect json.encode(direct) == json.encode(roundabout)
  expect direct.rulings() == wanted and direct.promised == ticket_for(job, rulings: wanted).promised
  expect json.decode<Ticket>(json.encode(direct)) == direct

  answer_all(edit roundabout, standing, edit rng)
  expect json.encode(roundabout) == json.encode(written)
}

test "withdrawing gives back pins and charges that today's rules wouldn't choose" {
  var written = ticket_for(satin(2))
  written.prices.own[:center_back] = 500
  var ticket = copy written
  expect ticket.set_ruling(:dress_bust, ruled(satin(2), :dress_bust, :yes(0)))
  expect (written.total, ticket.total) == (some(45), some(55))
  expect ticket.set_ruling(:dress_bust, none) and ticket == written
}

// A test can't change the rules, so this changes the cloth that they go by.
test "a ticket can't be answered where today's rules say otherwise than it does" {
  plain = Job { ..satin(4), features: made_with([]) }
  expect Ticket { ..ticket_for(plain), job: satin(4) }.referral(:dress_bust) is none
  expect Ticket { ..ticket_for(satin(4)), job: plain }.referral(:dress_bust) is none

  beaded = Job { ..satin(4), features: made_with([:beaded_cloth]) }
  answered = ticket_for(satin(4), rulings: [ruled(satin(4), :dress_bust, :no)])
  expect answered.referral(:dress_bust) is not none
  expect Ticket { ..answered, job: beaded }.referral(:dress_bust) is none
}
