// Reports the links that are too short for their junctions.

import ./frame { Frame }
import ./trims { is_too_short, needed_length }

// A link that would have to be longer than `needed` to fit between its junctions.
pub data ShortLink { link: Int, length: F64, needed: F64 }

pub fn short_links_of(frame: Frame) -> List<ShortLink> {
  claim reports_short_links(result, frame)

  var short_links = List<ShortLink>()
  for link in 0..frame.link_count() {
    invariant every short in short_links { short.link < link and is_true_of(short, frame) }
    invariant every done in 0..link { not frame.is_short(done) or is_reported(done, short_links) }

    (from, to) = frame.ends_of(link)
    if is_too_short(from, to) {
      short_links.push(ShortLink { link, length: from.arm.length, needed: needed_length(from, to) })
    }
  }

  short_links
}

pub spec fn reports_short_links(short_links: [ShortLink], frame: Frame) -> Bool {
  (every short in short_links { is_true_of(short, frame) }) and every id in 0..frame.ends.size / 2 {
    not frame.is_short(id) or is_reported(id, short_links)
  }
}

spec fn is_true_of(short: ShortLink, frame: Frame) -> Bool {
  frame.is_short(short.link)
    and identical(short.length, frame.ends[2 * short.link].arm.length)
    and identical(short.needed, frame.taken_from(short.link))
}

pub spec fn is_reported(id: Int, short_links: [ShortLink]) -> Bool {
  any short in short_links { short.link == id }
}
