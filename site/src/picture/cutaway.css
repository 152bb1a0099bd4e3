.cutaway {
  --zenith: #6f8a9c;
  --horizon: #c3cfcf;
  --cloud: #5d7687;
  --dusk: 12%;
  --window: #b5cbd6;
  display: block;
  width: 100%;
  user-select: none;
}
