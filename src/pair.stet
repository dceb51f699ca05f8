// The two partners, and a value for each of them.
import json { Json }
import sql { Row }

pub type Partner = lead | follow
pub Partner is Json
pub Partner is Row

pub data Pair<T> { lead: T, follow: T }
pub Pair<T: Json> is Json

pub fn Pair.of<T>(self, partner: Partner) -> edit T {
  match partner {
    :lead => @lead
    :follow => @follow
  }
}

pub fn Pair.map<T, R>(self, f: fn(T) -> R) -> Pair<R> {
  Pair { lead: f(@lead), follow: f(@follow) }
}

pub fn each_partner<T, E>(f: fn(Partner) -> T fails E) -> Pair<T> {
  Pair { lead: f(:lead), follow: f(:follow) }
}
