# The name seeds the percentages, so keep it the same until the rollout is over.
release "thermostat-2.4.0"

attribute model: text
attribute region: one of ["eu", "us", "apac"]
attribute battery: number
attribute installed: version
attribute beta: boolean

let ready = model in ["T100", "T200"] and battery >= 40 and installed < 2.4.0

wave testers:   100% where ready and beta
wave early:      25% where ready and region != "eu"
wave everyone:  100% where ready and region is not missing
