// What a method has done so far. It outlives the method, so that it can be shown even if the work
// limit stops the method partway.
import ./algebra { Point }
import ./budget { Budget }
import ./notation { Names }

pub data Worksheet { names: Names, budget: Budget, steps: List<Text> = [], found: List<Point> = [] }

pub fn Worksheet.note(edit self, take step: Text) { @steps.push(step) }
