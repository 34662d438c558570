// The toy that's on the bench.
import ./rules/performance { perform }
import ./rules/scenes { shaft_with }

pub var scene = scenes.all[0]
pub var shaft = shaft_with(scenes.all[0].begun)

pub live show = perform(@scene.couple, @shaft)
