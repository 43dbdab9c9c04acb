import ./algebra { each_alone, sum_where, vector_of }

// Returns the first secret that this sum would give away. If there's none, the reader learns it.
fn Outsider.offer(edit self, sum: [Size]) -> Size? {
  secret = @secret_settled_by(@doubt_about(sum))
  if secret is none { @learn(sum) }
  secret
}

test "a total and all but one of its parts give away the last" {
  var reader = Outsider(3)
  reader.add_secret([2])
  expect reader.offer([0, 1, 2]) is none and reader.offer([0]) is none
  expect reader.offer([1]) == 0
  expect reader.knows([1, 2]) and not reader.knows([1]) and not reader.knows([2])
}

test "three pairs give away each part, though that takes halving" {
  var reader = Outsider(3)
  reader.add_secret([0])
  expect reader.offer([0, 1]) is none and reader.offer([1, 2]) is none
  expect reader.offer([0, 2]) == 0
}

test "a secret isn't settled by the shut blocks in it" {
  var reader = Outsider(4, shut: [0, 1])
  reader.add_secret([0, 1, 2, 3])
  expect reader.offer([2, 3]) == 0 and reader.offer([0, 1]) is none
}

type Sum = [Bool; 6]  // which of six blocks it has
type Step = learn(Sum) | add_secret(Sum) | offer(Sum)

fn blocks_of(sum: Sum) -> List<Size> { sum_where(6, at => sum[at]) }

fn counts_of(sum: Sum) -> List<Int> { vector_of(6, blocks_of(sum)) }

test "an Outsider agrees with elimination in whole numbers" (steps: List<Step>, asked: Sum) {
  var reader = Outsider(6), given = List<List<Int>>(), secrets = List<List<Int>>()
  for step in steps {
    match step {
      :learn(sum) => {
        reader.learn(blocks_of(sum))
        given.push(counts_of(sum))
      }
      :add_secret(sum) => {
        reader.add_secret(blocks_of(sum))
        secrets.push(counts_of(sum))
      }
      :offer(sum) => {
        with_sum = given + [counts_of(sum)]
        exposed = secrets.find_where(secret => {
          algebra.can_derive(with_sum, secret) and not algebra.can_derive(given, secret)
        })

        expect reader.offer(blocks_of(sum)) == exposed
        if exposed is none { given = with_sum }
      }
    }

    expect reader.knows(blocks_of(asked)) == algebra.can_derive(given, counts_of(asked))
  }
}

test "a combination is found just when one is settled" (known: List<Sum>, asked: Sum, among: Sum) {
  var reader = Outsider(6)
  for sum in known { reader.learn(blocks_of(sum)) }

  given = known.map(sum => counts_of(sum))
  doubt = reader.doubt_about(blocks_of(asked))
  found = reader.combination_settled_by(doubt, blocks_of(among))
  is_new = not algebra.can_derive(given, counts_of(asked))
  expect (found is not none)
    == (is_new and algebra.can_derive(given + each_alone(6, blocks_of(among)), counts_of(asked)))

  if found is some(blocks) {
    expect blocks.all(block => among[block])
    expect blocks.any(block => reader.blocks_touched_by(doubt).has(block))

    // They're enough, and each is needed.
    expect algebra.can_derive(given + each_alone(6, blocks), counts_of(asked))
    for block in blocks {
      others = blocks.filter(other => other != block)
      expect not algebra.can_derive(given + each_alone(6, others), counts_of(asked))
    }
  }
}

test "a sum is settled just when one more figure gives it" (
  known: List<Sum>,
  asked: Sum,
  sum: Sum,
) {
  var reader = Outsider(6)
  for each in known { reader.learn(blocks_of(each)) }

  given = known.map(each => counts_of(each))
  expect reader.is_settled_by(reader.doubt_about(blocks_of(asked)), blocks_of(sum))
    == (not algebra.can_derive(given, counts_of(sum))
      and algebra.can_derive(given + [counts_of(asked)], counts_of(sum)))
}

test "a shut block hides nothing that it's added to" (
  known: List<Sum>,
  shut: Sum,
  asked: Sum,
  secret: Sum,
) {
  var reader = Outsider(6, blocks_of(shut))
  reader.add_secret(blocks_of(secret))
  for each in known { reader.learn(blocks_of(each)) }

  given = algebra.echelon(known.map(each => counts_of(each)))
  with_shut = algebra.echelon(given + each_alone(6, blocks_of(shut)))
  (doubt, figure) = (reader.doubt_about(blocks_of(asked)), counts_of(asked))
  expect doubt.is_empty() == algebra.follows_from(given, figure)
  expect (doubt.is_empty() or reader.is_all_shut(doubt)) == algebra.follows_from(with_shut, figure)

  is_given_away = [given, with_shut].any(basis => algebra.adds(basis, figure, counts_of(secret)))
  expect (reader.secret_settled_by(doubt) == 0) == is_given_away
  expect reader.is_settled_by(doubt, blocks_of(secret)) == is_given_away
}

test "bundles change nothing that a reader has, or would have" (
  bundles: List<Sum>,
  shut: Sum,
  offered: List<Sum>,
  secret: Sum,
  among: Sum,
) {
  var plain = Outsider(6, blocks_of(shut)), bundled = Outsider(6, blocks_of(shut))
  for sum in bundles { bundled.bundle(blocks_of(sum)) }

  plain.add_secret(blocks_of(secret))
  bundled.add_secret(blocks_of(secret))
  open = blocks_of(among).filter(block => not shut[block])
  for sum in offered.map(each => blocks_of(each)) {
    (doubt, other) = (plain.doubt_about(sum), bundled.doubt_about(sum))
    expect bundled.knows(sum) == plain.knows(sum)
    expect bundled.is_all_shut(other) == plain.is_all_shut(doubt)
    if bundled.is_all_shut(other) {
      blocks = bundled.blocks_in(other)
      expect blocks.all(block => shut[block])
        and plain.combination_settled_by(doubt, blocks) is not none
    } else {
      expect bundled.combination_settled_by(other, open)
        == plain.combination_settled_by(doubt, open)
    }

    expect bundled.offer(sum) == plain.offer(sum)
  }
}
