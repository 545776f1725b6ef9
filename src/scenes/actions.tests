// What the scenes with generated inputs ask of a machine with two sections.
import ../heat { Mold, Percent }
import ../section { Skips }
import ../timing { late_arm, standard }
import ./engineer { angle_words }

pub type SectionNumber = Int where 1 <= it <= 2

// In cycles a minute. These reach past both ends of the standard window, and past its limit of
// 13.3.
pub type WholeSpeed = Int where 5 <= it <= 14

// `usual_arm` puts back the angles that `late_arm` moves, which may divert a lump.
pub type Setting =
  | speed(WholeSpeed)
  | cooling(SectionNumber, Mold, Percent)
  | late_arm(SectionNumber)
  | usual_arm(SectionNumber)

// Something that an engineer does. Some of these are refused.
pub type Action =
  | stop(SectionNumber)
  | start(SectionNumber)
  | swab(SectionNumber, Skips)
  | advance(u8)
  | set(Setting)

pub type Settings = List<Setting> where it.size <= 4
pub type Actions = List<Action> where it.size <= 12

pub fn Setting.words(self) -> Text {
  match self {
    :speed(speed) => "speed={speed}"
    :cooling(at, mold, percent) => "{at}.{mold.name}.cooling={percent}"
    :late_arm(at) => angle_words(at, late_arm)
    :usual_arm(at) => angle_words(at, late_arm.map(((event, _)) => (event, standard.angle(event))))
  }
}

pub fn Action.request(self) -> Text {
  match self {
    :stop(at) => "STOP {at}"
    :start(at) => "START {at}"
    :swab(at, lumps) => "SWAB {at} {lumps}"
    :advance(cycles) => "ADVANCE {cycles}"
    :set(setting) => "SET {setting.words()}"
  }
}
