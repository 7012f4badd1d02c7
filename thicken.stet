// Turns a network of centerlines into bands, junctions and outlines that meet cleanly.

pub module

import ./src/network

pub type Point = network.Point
pub type Link = network.Link
pub type Problem = network.Problem
