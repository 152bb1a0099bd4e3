.cutaway {
  --zenith: #6f8a9c;
  --horizon: #c3cfcf;
  --cloud: #5d7687;
  --dusk: 12%;
  --window: #b5cbd6;
  display: block;
  width: 100%;
  border-radius: var(--radius);
  user-select: none;
}

.by-night { --zenith: #111a2e; --horizon: #2c3c56; --cloud: #26324a; --dusk: 68%; --window: #22304b }
.by-dawn { --zenith: #86a9c6; --horizon: #fbd7a4; --cloud: #f4e2d2; --dusk: 0%; --window: #fde9c0 }
