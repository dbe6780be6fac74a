// A query goes through the features of one track, its subject, and reports what it finds for each.
import ./names { Label }
import ./track { Feature, Track }

pub type Query = scan(Track)

pub type Finding = | itself

// One line of a query's result.
pub data Row { feature: Feature, finding: Finding }

pub fn Query.subject(self) -> read Track {
  match self {
    :scan(track) => track
  }
}

// What a query works out once for a chromosome, so that each feature there is quick to answer.
pub type Finder = | scan

pub fn Query.finder_for(self, _chromosome: Label) -> Finder {
  match self {
    :scan(_) => :scan
  }
}

pub fn Finder.find(self, _feature: Feature) -> List<Finding> {
  match self {
    :scan => [:itself]
  }
}
