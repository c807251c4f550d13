// Giving a rating, and reading those of others.
import ../../share/cleanliness { Cleanliness }
import ../../share/pigments { Pigment }
import ../../src/patches { ShownPatch }
import ../../src/ratings { ShownRating }
import ./swatch { Swatch }
import ./times

// One press saves a rating, since an inspector is often on the scaffold with one hand free.
pub view RatingPicker(patch: ShownPatch, pigment: Pigment, mine: Cleanliness?) {
  <div class="scale" role="group" aria-label="Your rating">
    for level in Cleanliness.all {
      <button
        class="plain"
        aria-label={level.label}
        aria-pressed={mine == level}
        on.click={await Server.ratings.rate(patch.area_id, patch.number, level)}
      >
        <Swatch pigment={pigment} dirt_left={level.dirt_left}/>
        <strong>{level.label}</strong>
        <small>{level.meaning}</small>
      </button>
    }
  </div>
  <p class="muted" role="status">
    if mine is some(level) {
      "You rated it {level.label.lower_ascii()}. "
      <button class="link" on.click={await Server.ratings.take_back(patch.area_id, patch.number)}>
        "Take back my rating"
      </button>
    } else {
      "How clean is it? Your rating is saved as you choose it."
    }
  </p>
}

// The list is folded for someone who has yet to rate the patch, so that it doesn't sway them.
pub view RatingList(given: List<ShownRating>, pigment: Pigment, is_folded: Bool) {
  if given.is_empty() {
    <p class="muted">"Nobody has rated this patch yet."</p>
  } else if is_folded {
    <details>
      <summary>"Show {given.size.with_noun("colleague's rating", "colleagues' ratings")}"</summary>
      <Ratings given={given} pigment={pigment}/>
    </details>
  } else {
    <Ratings given={given} pigment={pigment}/>
  }
}

view Ratings(given: List<ShownRating>, pigment: Pigment) {
  <ul class="list ratings">
    for rating in given {
      <li>
        <Swatch pigment={pigment} dirt_left={rating.cleanliness.dirt_left}/>
        <div><span>{rating.inspector}</span><small>{times.dated(rating.at)}</small></div>
        <RatingBadge level={rating.cleanliness}/>
      </li>
    }
  </ul>
}

pub view RatingBadge(level: Cleanliness) {
  <span class="badge" class.success={level.is_clean_enough}>{level.label}</span>
}
