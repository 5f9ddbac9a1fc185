# An edit of thermostat.rollout, for the example of `diff` in README.md.
release "thermostat-2.4.0"

attribute model: text
attribute region: one of ["eu", "us", "apac"]
attribute battery: number
attribute installed: version
attribute beta: boolean

let ready = model in ["T100", "T200", "T300"] and battery >= 50 and installed < 2.4.0

wave testers:   100% where ready and beta
wave early:     100% where ready and region != "eu"
wave everyone:  100% where ready and region is not missing
