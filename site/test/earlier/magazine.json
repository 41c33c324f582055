{"regions":{"all":[{"id":0,"name":"header","tag":"header","least_width":240},{"id":1,"name":"menu","tag":"nav","least_width":160},{"id":2,"name":"article","tag":"main","least_width":280},{"id":3,"name":"sidebar","tag":"aside","least_width":220},{"id":4,"name":"footer","tag":"footer","least_width":240}]},"layouts":{"all":[{"name":"Phone","grid":{"columns":[{"share":1},{"share":1}],"rows":[{"fixed":72},{"share":1},{"fixed":64},{"fixed":72}],"owners":[[0,0],[2,2],[1,1],[4,4]]},"gap":16,"margin":16},{"name":"Tablet","grid":{"columns":[{"share":1},{"share":1},{"share":1}],"rows":[{"fixed":88},{"fixed":64},{"share":1},{"fixed":80}],"owners":[[0,0,0],[1,1,1],[2,2,3],[4,4,4]]},"gap":16,"margin":16},{"name":"Desktop","grid":{"columns":[{"fixed":220},{"share":1},{"share":1},{"fixed":280}],"rows":[{"fixed":96},{"share":1},{"share":1},{"fixed":88}],"owners":[[0,0,0,0],[1,2,2,3],[1,2,2,3],[1,4,4,4]]},"gap":24,"margin":24}],"starts":[0,600,1024]},"narrowest":320}