// The hunt that's under way, and the pond that it's in.
import ./geometry/waters { Water }
import ./rules/hunt { Hunt }

pub var water = Water.pond
pub live tiling = @water.tiling()
pub var hunt = Hunt(@tiling.pond, Random.below(@tiling.pond.size()))
