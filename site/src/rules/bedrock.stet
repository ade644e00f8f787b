// What it means for the soil to rest on the rock. Soil is everything that isn't rock.
import ./borehole { Log }
import ./decisions { Link }
import ./survey { Survey }

// The log has no soil under rock.
pub spec fn has_rock_lowest(log: Log) -> Bool {
  every lower in 0..log.size() {
    every upper in 0..lower {
      if log.material(upper).soil.is_rock() { log.material(lower).soil.is_rock() }
    }
  }
}

// The link joins rock to rock, or soil to soil.
pub spec fn joins_like_ground(survey: Survey, link: Link) -> Bool {
  survey.left.log.material(link.left).soil.is_rock()
    == survey.right.log.material(link.right).soil.is_rock()
}
