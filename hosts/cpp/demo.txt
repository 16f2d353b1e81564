Zoom 1:
  surface          curvature       gap  material
  object                   0       inf  air
  front 1              0.016         5  N-BK7
  front 2                  0        10  air
  variator 1           -0.02         2  F2
  variator 2            0.02        53  air
  rear 1               0.012         5  N-BK7
  rear 2               -0.04   54.4005  air

At each setting:
  zoom 1: focal length 33.1764, image position 129.401
  zoom 2: focal length 53.7085, image position 131.758
  zoom 3: focal length 87.1939, image position 130.432

Zoom 1 of a copy whose rear element slides:
  surface          curvature       gap  material
  object                   0       inf  air
  front 1              0.016         5  N-BK7
  front 2                  0        10  air
  variator 1           -0.02         2  F2
  variator 2            0.02   59.9524  air
  rear 1               0.012         5  N-BK7
  rear 2               -0.04   53.0476  air

At each setting:
  zoom 1: focal length 30.5919, image position 135
  zoom 2: focal length 50.6586, image position 135
  zoom 3: focal length 81.0794, image position 135

With too little travel in zoom 3:
  zoom 1: focal length 30.5919, image position 135
  zoom 2: focal length 50.6586, image position 135
  zoom 3: focal length can't focus, image position can't focus

Zoom 1, with a stop inserted and the rear element flipped:
  surface          curvature       gap  material
  object                   0       inf  air
  front 1              0.016         5  N-BK7
  front 2                  0        10  air
  variator 1           -0.02         2  F2
  variator 2            0.02        49  air
  stop                     0         4  air
  rear 2                0.04         5  N-BK7
  rear 1              -0.012   52.9863  air

Deleting the front element:
  can't delete what these surfaces rely on: variator 2, rear 2

With the back focus frozen, and the front curvature off by 0.0001:
  zoom 1: image plane 127.986, image position 127.927
  zoom 2: image plane 130.458, image position 130.3
  zoom 3: image plane 129.066, image position 128.654

With two gaps that depend on each other in zoom 3:
  zoom 1: focal length 33.9197, image position 127.986
  zoom 2: focal length 55.0793, image position 130.458
  zoom 3: focal length circular, image position circular

Freezing one of those gaps:
  there's no number to freeze in the zoom setting with id 2: circular
