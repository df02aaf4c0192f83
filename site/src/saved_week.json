{"entries":{
  "monday":{"launches":[
    {"water":800,"strokes":20,"tilt":20,"timer":32},
    {"water":800,"strokes":20,"tilt":0,"timer":32},
    {"water":600,"strokes":13,"tilt":0,"timer":25}
  ],"best":53},
  "tuesday":{"launches":[
    {"water":0,"strokes":40,"tilt":0,"timer":30},
    {"water":1400,"strokes":12,"tilt":35,"timer":10},
    {"water":800,"strokes":20,"tilt":0,"timer":32},
    {"water":600,"strokes":12,"tilt":0,"timer":20},
    {"water":1100,"strokes":23,"tilt":-9,"timer":44}
  ],"best":35},
  "wednesday":{"launches":[
    {"water":600,"strokes":17,"tilt":-6,"timer":34},
    {"water":1100,"strokes":27,"tilt":6,"timer":48}
  ],"best":44},
  "friday":{"launches":[
    {"water":600,"strokes":12,"tilt":0,"timer":22},
    {"water":1000,"strokes":25,"tilt":-15,"timer":44},
    {"water":1100,"strokes":36,"tilt":-9,"timer":48}
  ],"best":73},
  "thursday":{"launches":[
    {"water":1300,"strokes":40,"tilt":30,"timer":25},
    {"water":0,"strokes":40,"tilt":0,"timer":30},
    {"water":0,"strokes":10,"tilt":0,"timer":30},
    {"water":600,"strokes":9,"tilt":-18,"timer":20},
    {"water":1000,"strokes":19,"tilt":6,"timer":40},
    {"water":1100,"strokes":30,"tilt":0,"timer":48}
  ],"best":148}
},"latest_day":"thursday"}
