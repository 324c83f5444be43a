// What each membership plan buys at the mailroom.
import json { Json }

pub table Kind | title: Str {
  letter       | "Letter"
  packet       | "Packet"
  parcel       | "Parcel"
}

// `grace_days` is how long mail is still accepted after someone's last day.
pub table Plan | title: Str       | hold_days: Int | grace_days: Int {
  hot_desk     | "Hot desk"       | 14             | 14
  resident     | "Resident desk"  | 30             | 90
  office       | "Private office" | 45             | 365
  virtual      | "Virtual office" | 21             | 30
}

pub Kind is Json
pub Plan is Json

pub table forwards(plan: Plan, kind: Kind) -> Bool {
  :hot_desk                        | _       => false
  :resident                        | :parcel => false
  :resident or :office or :virtual | _       => true
}
