// A portrait whose expression follows its owner's temper.
import ./stories { Contact }
import ./temper { boiling_point }

// The hair is two paths: one behind the head, and a fringe in front of it.
type Looks {
  backdrop: Literal,
  skin: Literal,
  hair: Literal,
  back: Literal,
  fringe: Literal,
  has_glasses: Bool = false,
}

fn looks_of(contact: Contact) -> Looks {
  match contact {
    :sam => Looks {
      backdrop: "#9fdcd3",
      skin: "#f6c9a4",
      hair: "#c2571f",
      back: "M10 25C6 4 42 4 38 25z",
      fringe: "M11 22 9 11l5 1 2-7 5 4 5-6 3 6 7-3-1 6 5 1-3 9-4-6H16z",
    }
    :mom => Looks {
      backdrop: "#d5c4f5",
      skin: "#f3cdb2",
      hair: "#938c9c",
      back: "M10 30C4 18 12 10 18 9a6 6 0 1 1 12 0c6 1 14 9 8 21z",
      fringe: "M10 23C10 5 38 5 38 23Q29 19 24 13 19 19 10 23z",
      has_glasses: true,
    }
    :okafor => Looks {
      backdrop: "#ffd76e",
      skin: "#a96e48",
      hair: "#271c1c",
      back: "M11 31a18 17 0 1 1 26 0z",
      fringe: "M11 21C11 6 37 6 37 21 32 12 16 12 11 21z",
    }
    :pruitt => Looks {
      backdrop: "#c3e29b",
      skin: "#f0bca4",
      hair: "#5d7048",
      back: "M12 16C11 1 37 1 36 16z",
      fringe: "M4 19 13 10h22l9 9Q24 13 4 19z",
      has_glasses: true,
    }
    :priya => Looks {
      backdrop: "#ffb3d1",
      skin: "#cf956a",
      hair: "#2a1a26",
      back: "M8 41C5 18 10 6 24 6s19 12 16 35q-16 7-32 0z",
      fringe: "M10 25C8 4 40 4 38 24Q31 19 29 13 22 19 10 25z",
    }
    :alex => Looks {
      backdrop: "#a9d3ff",
      skin: "#e7b88c",
      hair: "#3c4a8f",
      back: "M8 32C3 0 45 0 40 32z",
      fringe: "M10 24C7 3 41 3 38 22Q25 20 17 14z",
    }
  }
}

pub view Face(contact: Contact, degrees: Int) {
  looks = looks_of(contact)

  // Everything is drawn from this, which runs from 0 when they're calm to 1 when they boil.
  anger = F64(min(degrees, boiling_point)) / F64(boiling_point)
  brow = 20.0 + 3.5 * anger
  (corners, lip) = (31.5 + 3.5 * anger, 39.0 - 11.0 * anger)

  <svg class="face" viewBox="0 0 48 48" width="48" height="48" aria-hidden="true">
    <circle cx="24" cy="24" r="24" fill={looks.backdrop}/>
    <path d={looks.back} fill={looks.hair}/>
    <ellipse cx="24" cy="26" rx="13.5" ry="15" fill={looks.skin}/>
    <ellipse
      cx="24"
      cy="26"
      rx="13.5"
      ry="15"
      fill="#e5281c"
      opacity={0.4 * anger * anger * anger}
    />
    <path d={looks.fringe} fill={looks.hair}/>
    <g fill="none" stroke="#2b1b18" stroke-width="1.5" stroke-linecap="round">
      <path d="M18.5 26v.3M29.5 26v.3" stroke-width="2.8"/>
      <path d="M15.5 21L21.5 {brow}M32.5 21L26.5 {brow}"/>
      <path class="mouth" d="M19 {corners}Q24 {lip} 29 {corners}"/>
      if looks.has_glasses {
        <path d="M14 23.5h8v5h-8zM26 23.5h8v5h-8zM22 25h4" stroke-width="0.7"/>
      }
    </g>
  </svg>
}
