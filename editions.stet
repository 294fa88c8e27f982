// Holds all the editions of a tree in one value with named choice points, and selects, folds and
// refactors them without expanding every combination.

pub module

import ./core/problem
import ./core/space

// Something that editions differ by, such as a region, with the names of its options.
pub type Dimension = space.Dimension

// A dimension's name and one of its options, such as ("region", "eu").
pub type Pick = space.Pick

// A list of picks. It leaves open the dimensions that it doesn't name. If it names one several
// times, it allows each of those options.
pub type Selection = space.Selection

// Why a tree or a selection was refused.
pub type Problem = problem.Problem
