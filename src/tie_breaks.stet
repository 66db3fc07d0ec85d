// Orders speakers who have the same majority place and size, by the steps that their season chose.
import json { Json }
import sql { Row }

pub type Step = head_to_head | majority_sum | later_places
pub Step is Json
pub Step is Row

pub type Steps = List<Step>
  where Step.all.all(step => it.count(other => other == step) <= 1), "can't have a step twice"
